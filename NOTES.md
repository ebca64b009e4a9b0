# Notes

## Open questions
SPEC.md is a short brief, so these were decided without the owner.
- **Which radio?** It's taken to be LoRa, with LoRaWAN's class A timing and frame sizes for the 868 MHz band.
- **Who reads the bytes?** The package takes frames that are already decoded and authenticated, since SPEC.md gives no wire format or keys.
- **What does "inside a listening window" mean?** A reply begins inside one. A sensor that catches the start stays awake for the rest.
- **What margin is required, and how recent is the history?** 5 dB on every one of the last 16 transmissions, and not just on the best of them. The margin is a setting.
- **What's the allowance?** One for each gateway, over a sliding period, shared by both windows.
- **Does anything survive a restart?** No. The state is in memory.

## What must always hold
1. Each report reaches the application once, however many gateways heard it and however often the sensor repeated it.
2. A reply begins while its sensor is listening, and a transmission gets at most one reply.
3. No gateway transmits for longer than its allowance, in any stretch of time as long as its period.
4. No gateway is asked to send two replies at once.
5. A sensor is told to speak faster or more softly only if its recent signal history leaves the required margin there.
6. A sensor takes one small record, however much it reports.

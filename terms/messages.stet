// The claims' terms for queued messages. They're never compiled.

part of coordinator

pub spec fn Coordinator.has_numbered(self, number: MessageNumber) -> Bool {
  number <= @outbox.last_number
}

// How many outcomes the application has yet to collect for this number.
pub spec fn Coordinator.owes(self, number: MessageNumber) -> Int { @outbox.owed(number) }

// The outcomes that are waiting to be collected.
pub spec fn Coordinator.outcomes(self) -> [Outcome] { @outbox.outcomes }

// These three are none for a message that has finished.
pub spec fn Coordinator.recipient(self, number: MessageNumber) -> u32? {
  @outbox.messages.get(number)?.sensor
}

pub spec fn Coordinator.times_sent(self, number: MessageNumber) -> Int? {
  @outbox.messages.get(number)?.times_sent
}

pub spec fn Coordinator.first_answered(self, number: MessageNumber) -> u32? {
  @outbox.messages.get(number)?.first_answered
}

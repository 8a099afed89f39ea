# mailboxes
A transmit driver for a CAN controller that has three mailboxes. SPEC.md says what it's for.

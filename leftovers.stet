// The frames that were in the mailboxes before this driver was made. It can't know what they are,
// so it withdraws them all, and doesn't care whether they leave or come back.

import ./can { Controller, Mailbox, has_finished, mailbox_count }

type Leftover = unknown | withdrawing | gone

pub type Leftovers { frames: [Leftover; mailbox_count] = [:unknown; mailbox_count] }

pub fn Leftovers.new() -> Leftovers { Leftovers {} }

pub fn Leftovers.are_gone(self) -> Bool { @frames.all(frame => frame == :gone) }

// Begins to withdraw each frame that's still pending, unless it already has, and sees which have
// gone. Once they all have, it does nothing.
pub fn Leftovers.withdraw_all(edit self) {
  claim every mailbox in 0..mailbox_count { @has_dealt_with(mailbox, old self) }
  claim every mailbox in 0..mailbox_count {
    (old self).needs_asking(mailbox) == Controller.withdraw(mailbox) called
  }

  claim Controller.status.calls.size <= 6 and Controller.withdraw.calls.size <= 3
  claim if (old self).are_gone() {
    Controller.status never called and Controller.withdraw never called
  }

  if @are_gone() { return }
  for mailbox in 0..mailbox_count {
    if @frames[mailbox] == :unknown {
      is_pending = Controller.status(mailbox) == :pending
      if is_pending { Controller.withdraw(mailbox) }
      @frames[mailbox] = if is_pending { :withdrawing } else { :gone }
    }

    // Most withdrawals finish at once, so loading needn't wait for another interrupt.
    if @frames[mailbox] == :withdrawing and Controller.status(mailbox) != :pending {
      @frames[mailbox] = :gone
    }
  }
}

// The rest of this file is for the driver's claims.

pub spec fn Leftovers.is_unknown(self, mailbox: Mailbox) -> Bool { @frames[mailbox] == :unknown }
pub spec fn Leftovers.is_gone(self, mailbox: Mailbox) -> Bool { @frames[mailbox] == :gone }

// This is the first look at the mailbox, and the controller has said that it's pending.
pub spec fn Leftovers.needs_asking(self, mailbox: Mailbox) -> Bool {
  @is_unknown(mailbox) and Controller.status(mailbox) returned :pending
}

// The frame counts as gone just if the controller has said so. Otherwise it's pending, and has been
// asked for.
pub spec fn Leftovers.has_dealt_with(self, mailbox: Mailbox, before: Leftovers) -> Bool {
  if before.is_gone(mailbox) or has_finished(mailbox) {
    @is_gone(mailbox)
  } else {
    @frames[mailbox] == :withdrawing
      and Controller.status(mailbox) returned :pending
      and (before.frames[mailbox] == :withdrawing or Controller.withdraw(mailbox) called)
  }
}

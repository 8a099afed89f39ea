// The frames that were in the mailboxes before this driver was made. It can't know what they are,
// so it asks for them all, and doesn't care whether they leave or come back.

import ./can { Controller, mailbox_count }

type Leftover = unknown | withdrawing | gone

pub type Leftovers { frames: [Leftover; mailbox_count] = [:unknown; mailbox_count] }

pub fn Leftovers.new() -> Leftovers { Leftovers {} }

pub fn Leftovers.are_gone(self) -> Bool { @frames.all(frame => frame == :gone) }

// Asks for each frame that's still pending, unless it already has, and sees which have gone.
pub fn Leftovers.clear_out(edit self) {
  for mailbox in 0..mailbox_count {
    if @frames[mailbox] == :unknown {
      is_pending = Controller.status(mailbox) == :pending
      if is_pending { Controller.withdraw(mailbox) }
      @frames[mailbox] = if is_pending { :withdrawing } else { :gone }
    }

    // Most withdrawals finish at once, so loading needn't wait for another interrupt.
    if @frames[mailbox] == :withdrawing and Controller.status(mailbox) != :pending {
      @frames[mailbox] = :gone
    }
  }
}

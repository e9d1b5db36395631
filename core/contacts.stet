// Simulated switches, which read as noise for a moment whenever they open or close.
import random { Rng }
import ../design { Design }
import ./bits { Bit, mask_of }

data Contact {
  row: Size,
  column: Bit,
  is_inverted: Bool,
  is_closed: Bool = false,
  opens_at_ms: Int? = none,
  changed_at_ms: Int? = none,
}

// A contact's number is its position in Design.all_switches.
pub type Contacts {
  pub readonly rows: List<u64>,
  contacts: List<Contact>,
  bounce_ms: Size,
  now_ms: Int = 0,
}

pub fn Contacts.new(design: Design, bounce_ms: Size) -> Contacts {
  var rows = List.filled(design.rows(), u64(0)), contacts = List<Contact>()
  for switch in design.all_switches() {
    if switch.is_inverted { rows[switch.row] |= mask_of(switch.column) }
    contacts.push(Contact {
      row: switch.row,
      column: switch.column,
      is_inverted: switch.is_inverted,
    })
  }

  Contacts { rows, contacts, bounce_ms }
}

pub fn Contacts.set(edit self, number: Size, is_closed: Bool) {
  edit contact = @contacts[number]
  contact.is_closed = is_closed
  contact.changed_at_ms = @now_ms
}

pub fn Contacts.close_for(edit self, number: Size, ms: Size) {
  @set(number, true)
  @contacts[number].opens_at_ms = @now_ms + ms
}

pub fn Contacts.has_been_open_for(self, number: Size, ms: Size) -> Bool {
  contact = @contacts[number]
  not contact.is_closed and not (contact.changed_at_ms is some(at_ms) and @now_ms - at_ms < ms)
}

pub fn Contacts.step(edit self, edit rng: Rng) {
  for edit contact in @contacts {
    if contact.opens_at_ms == @now_ms {
      contact.is_closed = false
      contact.changed_at_ms = @now_ms
    }

    changed_at_ms = contact.changed_at_ms else continue
    is_bouncing = @now_ms - changed_at_ms < @bounce_ms
    reads_one = if is_bouncing {
      rng.below(2) == 0
    } else {
      contact.is_closed != contact.is_inverted
    }

    @rows[contact.row] &= ~mask_of(contact.column)
    if reads_one { @rows[contact.row] |= mask_of(contact.column) }
  }

  @now_ms += 1
}

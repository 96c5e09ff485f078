// The settings that describe the list. Main reads them once, and gives them to routes and jobs.
import settings
import smtp
import ./return_address
import ./standing { Threshold }

// Each copy's envelope sender is `bounce_address` with a tag, for which it has room.
pub data ListSettings {
  address: smtp.Address,
  bounce_address: smtp.Address,
  bounce_threshold: Threshold,
}

pub fn read() -> ListSettings {
  address = settings.parsed("LIST_ADDRESS", smtp.Address.parse, "an e-mail address")
    else fail settings.invalid("LIST_ADDRESS", "it isn't set")
  bounce_address =
    settings.parsed("BOUNCE_ADDRESS", smtp.Address.parse, "an e-mail address") else address
  if not return_address.has_room_for_tag(bounce_address) {
    fail settings.invalid(
      "BOUNCE_ADDRESS",
      "it's too long to take a tag (its default is LIST_ADDRESS)",
    )
  }

  ListSettings {
    address,
    bounce_address,
    bounce_threshold: settings.int("BOUNCE_THRESHOLD", min: 1) else 3,
  }
}

pub fn get() -> ListSettings { settings.Given<ListSettings>.get() }

// The settings that describe the list. Main reads them once, and gives them to routes and jobs.
import settings
import smtp
import ./standing { Threshold }

// `bounce_address` is each copy's envelope sender.
pub data ListSettings {
  address: smtp.Address,
  bounce_address: smtp.Address,
  bounce_threshold: Threshold,
}

pub fn read() -> ListSettings {
  address = settings.parsed("LIST_ADDRESS", smtp.Address.parse, "an e-mail address")
    else fail settings.invalid("LIST_ADDRESS", "it isn't set")
  bounce_address = settings.parsed("BOUNCE_ADDRESS", smtp.Address.parse, "an e-mail address")

  ListSettings {
    address,
    bounce_address: bounce_address else address,
    bounce_threshold: settings.int("BOUNCE_THRESHOLD", min: 1) else 3,
  }
}

pub fn get() -> ListSettings { settings.Given<ListSettings>.get() }

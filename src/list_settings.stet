// The settings that describe the list. Main reads them once, and gives them to routes and jobs.
import settings
import smtp

pub data ListSettings { address: smtp.Address }

pub fn read() -> ListSettings {
  address = settings.parsed("LIST_ADDRESS", smtp.Address.parse, "an e-mail address")
    else fail settings.invalid("LIST_ADDRESS", "it isn't set")

  ListSettings { address }
}

pub fn get() -> ListSettings { settings.Given<ListSettings>.get() }

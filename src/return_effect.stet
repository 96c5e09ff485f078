// What a mail that has come back does to the delivery that has its tag.
import json { Json }
import sql { Row }
import server/http

pub type Effect =
  | unmatched  // No delivery has that tag.
  | unread     // It isn't a report.
  | ignored    // It reports no failure, or the delivery is in no state to come back.
  | bounced    // It reports that the subscriber's mailbox was refused for good.
  | returned   // It reports any other failure.

pub Effect is Json { ignored as "none" }
pub Effect is Row { ignored as "none" }
pub Effect is http.Query { ignored as "none" }

// The effects that end a delivery. Each gives it the status of the same name.
pub type Ending = Effect where it is :bounced | :returned

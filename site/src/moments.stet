// How moments are shown, in the reader's own time zone.
import locale

// Such as "Monday, March 8, 2027 at 9:00 AM".
pub fn when(moment: Moment) -> Text {
  "{locale.moment_date(moment, :full)} at {locale.moment_time(moment)}"
}

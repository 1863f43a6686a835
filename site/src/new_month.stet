// The one way to a new month, which erases the old one.
import widgets/dialog
import ./drafting
import ./reign

pub action ask() {
  skip if running

  if await dialog.confirm(
    "Start a new month?",
    detail: "This month's decrees and cookies will be lost.",
    accept: if reign.phase == :ended { "Start afresh" } else { "Abdicate" },
    is_destructive: true,
  ) {
    drafting.put_down()
    reign.start_over()
  }
}

// What a run says on standard error. Each function that reports a failure returns the exit code.
import cli
import io
import system
import ./drawing { PageSize }
import ./series { RanOut }
import ./shelf_text { BadLabel, BadLine }

// Why a shelf can't be used.
pub type Refusal = bad_box(BadLabel) | unreadable_shelf(io.Error) | bad_line(cli.File, BadLine)

pub fn refused(refusal: Refusal) -> u8 {
  match refusal {
    :bad_box(bad) => cli.report(cli.invalid("tangram", "--box {bad.problem}"))
    :unreadable_shelf(failure) => io.report(2, "tangram: {failure}")
    :bad_line(file, bad) =>
      io.report(2, "tangram: {file}: line {bad.number}: {system.unquoted_line(bad.problem)}")
  }
}

pub fn file_failed(failure: io.Error) -> u8 {
  if failure.reason is not :changed { return io.report(1, "tangram: {failure}") }
  io.report(
    1,
    "tangram: {failure.path} changed during the run, so cards already listed may be missing from it",
  )
}

pub fn ran_out(end: RanOut) -> u8 {
  io.report(1, "tangram: found no new figure for card {end.number}, so this series ends there")
}

// A page states its size to the hundredth, so this starts from that. It may be too large for an
// Int.
fn rounded_up(millimeters: F64) -> Text { millimeters.round_to(2).ceil().to_fixed(0) }

// A browser shrinks a page to fit its paper, and the pieces then no longer match the card.
pub fn warn_if_too_large(page: PageSize) {
  if page.fits_a4() { return }
  io.print_error(
    "tangram: each page is {rounded_up(page.width)} by {rounded_up(page.height)} mm, "
      + "too large for A4; print at actual size on larger paper"
  )
}

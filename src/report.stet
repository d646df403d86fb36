// Everything that the commands print.
import unicode
import ./comparison { Comparison, Method }
import ./staffing { Staffing }

pub fn comparison_text(comparison: Comparison) -> Text {
  rows: List<List<Text>> = [
    ["Method", "Granted", "First choices"],
    method_row(:swaps, comparison.swaps),
    method_row(:circles, comparison.circles),
  ]

  verdict = match comparison.winner() {
    :swaps => "The old list stands, since it grants more requests."
    :circles => "The new list stands."
  }

  requests = comparison.swaps.round.request_count().with_noun("request", "requests")
  "{requests}\n{unicode.format_table(rows, [:left, :right, :right])}{verdict}\n"
}

fn method_row(method: Method, staffing: Staffing) -> List<Text> {
  var first_choices = 0
  for who in 0..staffing.places.size {
    if staffing.choice_granted(who) == 1 { first_choices += 1 }
  }

  [method.title, "{staffing.granted()}", "{first_choices}"]
}

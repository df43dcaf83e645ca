// How an order spells its case or its target makes no difference.
part of report

// Two files are refused for the same lines, or else print the same bytes on every day, if they
// differ only in how their orders spell those names.
pub proof fn respelling_a_reference_changes_nothing(
  a: [u8],
  b: [u8],
  as_of: Date,
  chosen: Choices,
  name: Str,
) {
  spec (a_lines, b_lines) = (calendars.read_lines(a), calendars.read_lines(b))

  require calendars.are_respelled(a_lines, b_lines)

  claim calendars.bad_line_numbers(a_lines) == calendars.bad_line_numbers(b_lines) by {
    calendars.respelled_lines_are_judged_alike(a_lines, b_lines)
  }

  claim every part: Part {
    calendars.is_given_in(a_lines, as_of, part, name)
      == calendars.is_given_in(b_lines, as_of, part, name)
  }

  claim if calendars.parse(a) returns x and calendars.parse(b) returns y {
    render(x, as_of) == render(y, as_of)
  } by {
    if calendars.parse(a) returns x and calendars.parse(b) returns y {
      prove every key: names.Key {
        calendars.histories_agree(x.history(key), y.history(key), as_of)
      } by {
        calendars.respelled_lines_give_the_same_history(a_lines, b_lines, key)
        calendars.the_same_known_entries_give_agreeing_histories(a_lines, a_lines, as_of, key)
      }

      agreeing_calendars_print_alike(x, y, as_of)
    }
  }

  claim if calendars.parse(a) returns x
      and calendars.parse(b) returns y
      and (chosen.since else as_of) <= as_of {
    render_list(x, as_of, chosen) == render_list(y, as_of, chosen)
  } by {
    if calendars.parse(a) returns x and calendars.parse(b) returns y {
      // Each case has the very same history in both files, so the two agree.
      prove every key: names.Key {
        x.history(key) == y.history(key)
          and calendars.histories_agree(x.history(key), x.history(key), as_of)
      }

      agreeing_calendars_list_alike(x, y, as_of, chosen)
    }
  }

  claim if calendars.parse(a) returns x and calendars.parse(b) returns y {
    render_case(x, as_of, name) == render_case(y, as_of, name)
  } by {
    if calendars.parse(a) returns x and calendars.parse(b) returns y {
      agreeing_cases_look_up_alike(x, y, as_of, name)
    }
  }
}

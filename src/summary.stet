// The lines above the table: when the loops line up, how much was checked, and what gets cut.
import extra/term_ui as ui
import ./ideal
import ./replay
import ./song { Tempo }
import ./styles
import ./survey { Survey }
import ./timing

pub fn span_text(steps: Int, tempo: Tempo) -> Text {
  "{steps.with_noun("step")} ({timing.duration(steps, tempo)})"
}

fn cycle_text(survey: Survey) -> Text {
  cycle = survey.cycle else return "The loops line up again after more than 9 quintillion steps."
  "The loops line up every {span_text(cycle, survey.song.tempo)}."
}

fn coverage_text(survey: Survey) -> Text {
  checked = span_text(survey.span(), survey.song.tempo)
  match survey.coverage {
    :unfinished => "Checking… {checked} so far."
    :whole_set => {
      bars = (survey.span() / timing.steps_per_bar).with_noun("bar")
      "Checked the set: {bars} ({timing.duration(survey.span(), survey.song.tempo)})."
    }
    :too_long => "Too long to check in full. Checked only the first {checked}."
    :whole_cycle => {
      extra = survey.span() - (survey.cycle else panic("a cycle that was checked has a length"))
      if extra == 0 {
        return "Checked the whole cycle, which then repeats exactly."
      }

      "Checked the whole cycle, and {extra.with_noun("step")} more for notes held over its end."
    }
  }
}

// Says what the survey's list of cuts covers.
pub fn cut_list_scope_text(survey: Survey) -> Str {
  if survey.coverage is :whole_set { "in the set" } else { "in the checked span" }
}

// Says what the survey's damage is counted over. If the whole cycle was checked, that's one cycle
// once it repeats, while the list of cuts starts in silence and can be longer.
pub fn damage_scope_text(survey: Survey) -> Str {
  claim (result == "in the set") == (survey.coverage is :whole_set)
  claim result == "in the checked span" or result == "in the set" or survey.coverage is :whole_cycle

  if survey.coverage is :whole_cycle { "in each cycle" } else { cut_list_scope_text(survey) }
}

fn damage_text(survey: Survey) -> Text {
  claim if result == "No note is ever cut." {
    survey.song.set_bars is none and ideal.has_no_cut(survey.song)
  }

  claim (result == "No note is cut in the set.")
    == (survey.coverage is :whole_set and ideal.has_no_cut(survey.song))

  if not survey.is_finished() { return " " }
  if survey.is_clean() { return "No note is ever cut." }
  if survey.is_clean_set() { return "No note is cut in the set." }
  cuts = survey.damage.cuts()
  if cuts == 0 {
    return "No note is cut in the checked span. Later ones may be."
  }

  lost = survey.damage.lost_steps.with_noun("step")
  first = replay.cuts_from(survey, 0, 1).first() else panic("the survey counted a cut")
  counted =
    "{cuts.with_noun("note is", "notes are")} cut {damage_scope_text(survey)}, losing {lost}."
  "{counted} The first is at {timing.clock(first.step, survey.song.tempo)}."
}

// These wrap, so that a narrow screen still states the span.
pub fn show(survey: Survey) {
  is_partial = survey.coverage is :too_long
  ui.text(cycle_text(survey))
  ui.text(coverage_text(survey), style: if is_partial { styles.caution } else { styles.faint })
  ui.text(
    damage_text(survey),
    style: if survey.damage.cuts() > 0 { styles.bad } else { styles.good },
  )
}

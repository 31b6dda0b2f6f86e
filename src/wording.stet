// The words of a mail about a run.
import ../share/order { in_words }
import ../share/run { RunDetails, long_day }
import ../share/truck { Load }

// What a mail has to say. `own` is what the person's station has on the run.
pub type News =
  | new_day(own: Load)  // The run has been moved, or posted as a replacement.
  | got_on(own: Load)
  | called_off(reason: Text)
  | replaced(reason: Text, by: Replacement)  // It's been called off, and another goes instead.

// `own` is what the person's station has on it, which needn't be what came over.
pub data Replacement { id: Text, details: RunDetails, own: Load? }

pub data Letter { subject: Text, text: Text }

pub fn letter(site_url: Href, run_id: Str, run: RunDetails, news: News) -> Letter {
  last_named = if news is :replaced(_, by) { by.id } else { run_id }
  link: Href = "{site_url}/runs/{last_named}"
  Letter { subject: subject(news), text: "{lead_up(run, news)}: {link}\n" }
}

table subject(news: News) -> Str {
  :new_day(_)                       => "A truck run has a new day"
  :got_on(_)                        => "Room has come up on a truck run"
  :called_off(_) or :replaced(_, _) => "A truck run has been called off"
}

// The text up to the link.
fn lead_up(run: RunDetails, news: News) -> Text {
  day = long_day(run.day)
  paragraphs: List<Text> = match news {
    :new_day(own) => ["{run.name} now goes on {day}.", "Your station has {in_words(own)} on it"]
    :got_on(own) => [
      "Your station's waiting order has got on. {run.name} goes on {day}.",
      "Your station has {in_words(own)} on it",
    ]
    :called_off(reason) => [
      "{run.name} won't go on {day}. {reason}",
      "Your station has reserved space on it",
    ]
    :replaced(reason, by) => [
      "{run.name} won't go on {day}. {reason}",
      "{by.details.name} goes in its place on {long_day(by.details.day)}.",
      "Your station has {by.own.map(load => in_words(load)) else "no space"} on that run",
    ]
  }

  paragraphs.join("\n\n")
}

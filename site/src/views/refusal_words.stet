// What the page says when the plan refuses a change.
import locale
import ../rules/plan { Loss, Refusal }
import ./words { short_day }

pub fn explain_refusal(refusal: Refusal) -> Text {
  why = match refusal {
    :class_gone => "This class is gone from the plan. It was removed, or the term was replaced, after this form was opened."
    :would_move(names) => explain_move(names)
    :still_billed(loss) => explain_loss(loss)
  }

  "Nothing was saved. {why}"
}

fn explain_move(moved: [Text]) -> Text {
  names = locale.list(moved)
  if moved.size == 1 {
    "This would change the weeks in which {names} meets, since it counts every other week from the term's first day. Giving it a first date on the Classes tab would allow the change."
  } else {
    "This would change the weeks in which {names} meet, since they count every other week from the term's first day. Giving each a first date on the Classes tab would allow the change."
  }
}

fn explain_loss(loss: Loss) -> Text {
  meeting = "{loss.name} on {short_day(loss.date)}"
  if loss.more == 0 {
    billing = match loss.agency {
      none => "The agency still bills for it"
      some(agency) => "It's free under the quote in use, but {agency} would bill for it"
    }

    "This would take away {meeting}. {billing}, as a late cancellation or a no-show. Reinstating it on the Cancellations tab would allow the change."
  } else {
    billing = match loss.agency {
      none => "The agency still bills for these, as late cancellations or no-shows."
      some(agency) => "The first is free under the quote in use, but {agency} would bill for it. Each is a late cancellation or a no-show under one of your quotes."
    }

    "This would take away {meeting} and {loss.more.with_noun("more meeting", "more meetings")}. {billing} Reinstating them on the Cancellations tab would allow the change."
  }
}

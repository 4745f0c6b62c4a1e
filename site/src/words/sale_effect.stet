// Says what a sale did to the grant.
import ../rules/history { History }
import ../rules/standing
import ./say

pub fn of_sale(history: History, day: Size) -> List<Text> {
  require day < history.days.size
  proved require history.story.sale == some(day)

  (terms, released) = (history.plan.terms, history.days[day].gains.at_sale)
  on_the_day: Text = if released == 0 {
    "The sale itself releases nothing."
  } else {
    "The sale releases {say.shares(released)}, which is {terms.sale_percent}% of what was unvested."
  }

  var sentences: List<Text> = [on_the_day]
  put_off = history.put_off_at_sale(day)
  if released > 0 and put_off > 0 {
    sentences.push("Leave had put off {put_off.with_commas()} of the unvested shares.")
  }

  if history.protected_from() is not none {
    end = say.date_on(history.plan.terms.start, standing.protection_end(terms, day))
    sentences.push("The employee is protected through {end}.")
  }

  sentences
}

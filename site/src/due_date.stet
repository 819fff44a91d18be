// A line's due date in a table, which stands out once it has come.
import locale
import time

pub view DueDate(due_on: time.Date, today: time.Date) {
  <span class="due-date" class.warning={due_on <= today}>
    {locale.date(due_on)}
    if due_on <= today { <span class="sr-only">" (due now)"</span> }
  </span>
}

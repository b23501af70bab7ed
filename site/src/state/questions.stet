// What's asked before a drawn ball is lost. Each returns whether its maker gives the ball up.
import widgets/dialog

pub fn give_up_this_ball() -> Bool {
  await dialog.confirm(
    "Replace this ball without keeping it?",
    detail: "The browser can’t keep this ball in Earlier balls. To keep it as a file, cancel and choose Save.",
    accept: "Replace",
    is_destructive: true,
  )
}

pub fn give_up_other_ball() -> Bool {
  await dialog.confirm(
    "Replace another tab’s ball without keeping it?",
    detail: "Another tab has saved a different ball, which the browser can’t keep in Earlier balls."
      + " To keep it as a file, cancel and choose Save in that tab or a new one.",
    accept: "Replace",
    is_destructive: true,
  )
}

import widgets/toasts

pub fn warn(notice: Str) { toasts.show(notice, kind: :warning) }

// News of the marks may come several at once, so it stays up for longer.
pub fn tell(news: [Text]) {
  for notice in news { toasts.show(notice, kind: :warning, duration: 15s) }
}

// Short messages that go by themselves. Each takes the place of the last one of its kind.
import widgets/toasts

pub fn refuse(why: Text) { show(why, :info) }

pub fn report_failure(what: Text) { show(what, :error) }

// Only a toast with a button goes when its caller is stopped.
action show(text: Text, kind: toasts.Kind) {
  restart if running for kind

  _ = await toasts.show_with_button(text, "OK", kind: kind, duration: 5s)
}

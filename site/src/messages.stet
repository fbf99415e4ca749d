// Short messages that go by themselves. Each takes the place of the last one of its kind.
//
// They're Stet's toasts, which have no call to take one back. But a toast that has a button goes
// when the action that's waiting for that button is stopped. So `show` gives each one a button, and
// waits, and the next message of its kind stops it. Nobody is meant to press that button, so
// messages.css hides it.
import widgets/toasts

pub fn refuse(why: Text) { show(why, :info) }

pub fn report_failure(what: Text) { show(what, :error) }

action show(text: Text, kind: toasts.Kind) {
  restart if running for kind

  _ = await toasts.show_with_button(text, "OK", kind: kind, duration: 5s)
}

pub view Messages() {
  <toasts.ToastList class="messages"/>
}

// The one message that's showing. It goes as soon as the tray, size or strictness changes.
import widgets/toasts
import ../rules/likeness { Strictness }
import ../rules/pixels { ToolbarSize }
import ../rules/tray { Tray }
import ./saved

data Standing { tray: Tray, size: ToolbarSize, strictness: Strictness }

live standing = Standing { tray: saved.tray, size: saved.size, strictness: saved.strictness }

// This is how things stood when the message was shown.
var subject: Standing? = none

// Call this after the change that the message tells of.
pub action show(text: Text, kind: toasts.Kind = :info) {
  restart if running

  @subject = @standing

  // Only a toast with a button goes when its caller is stopped. style.css hides the empty button.
  _ = await toasts.show_with_button(text, "", kind: kind, duration: 5s)
}

task withdraw {
  restart on @standing

  if @subject != @standing { show.stop() }
}

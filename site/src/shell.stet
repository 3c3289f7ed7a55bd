// The frame around the screens that need an account.
import avatar { Avatar }
import icons { Icon }
import router
import widgets/dialog
import widgets/toasts
import widgets/tooltips
import ../../src/account
import ../../src/queues
import ./layout { Layout }

pub view Shell(children: view()) in Layout {
  live name = await Server.account.my_name()
  live is_moderator = await Server.account.is_moderator()
  live workload = await Server.queues.workload()

  task live { await Server.follow_changes() }

  <div class="shell">
    <header>
      <a class="brand" href="/"><Icon name={icons.highlighter}/>"Fix It and Repost"</a>
      <nav>
        <a href="/" aria-current={current("")}><Icon name={icons.messages_square}/>"Topics"</a>
        <a href="/repairs" aria-current={current("repairs")}>
          <Icon name={icons.wrench}/>"My repairs" <Count count={@workload.to_fix}/>
        </a>
        if @is_moderator {
          <a href="/moderation" aria-current={current("moderation")}>
            <Icon name={icons.shield}/>
            "Moderation"
            <Count count={@workload.to_review + @workload.reported}/>
          </a>
          <a href="/people" aria-current={current("people")}><Icon name={icons.users}/>"People"</a>
        }
      </nav>
      <div class="row">
        <a class="account" href="/account" aria-label="Your account">
          <Avatar name={@name}/>
          <span class="wide-only">{@name}</span>
        </a>
        <button
          class="ghost icon"
          aria-label="Sign out"
          data-tip="Sign out"
          on.click={Server.sign_out("/")}
        >
          <Icon name={icons.log_out}/>
        </button>
      </div>
    </header>
    <main class="flow">children()</main>
  </div>
  <dialog.ConfirmDialog/>
  <toasts.ToastList/>
  <tooltips.Tooltips/>
}

view Count(count: Int) {
  if count > 0 { <span class="badge count">"{count}"</span> }
}

// The `aria-current` of the link to a section, which is the first segment of its address.
fn current(section: Str) -> Literal? {
  if (router.segments().first() else "") == section { "page" } else { none }
}

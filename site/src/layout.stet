// What the screens share.
import avatar { Avatar }
import icons { Icon }
import locale
import messages
import router
import widgets/dialog
import widgets/toasts
import widgets/tooltips
import ../../src/account
import ./sign_in { SignInAgain }
import ./staff_bar { CalledOffNotice, OffersNotice, StaffLinks }
import ./undoing { DoneMessage }

table Say       | text: Literal? {
  app_name      | `Fewer Knocks`
  sign_in_again | `Sign in again`
  sign_out      | `Sign out`
  your_account  | `Your account`
}

Say is translated

// Goes around every screen, including the sign-in form.
pub view Layout(children: view()) {
  <title>{say(:app_name)}</title>
  if Server.session_ended { <SignInAgain/> }

  // An invisible screen keeps its typing and its scroll position.
  <div class.signed-out={Server.session_ended}>children()</div>
  <dialog.ConfirmDialog/>
  <toasts.ToastList/>
  <DoneMessage/>
  <tooltips.Tooltips/>

  // The last title wins, and the screen's may be private.
  if Server.session_ended { <title>{say(:sign_in_again)}</title> }
}

// Goes around the screens that need an account, and keeps them up to date.
pub view Shell(children: view()) in Layout {
  live me = await Server.account.me()

  task live { await Server.follow_changes() }

  <div class="shell">
    <header>
      <a class="brand" href="/"><Icon name={icons.door_closed}/>{say(:app_name)}</a>
      if @me.role is not :guest { <StaffLinks/> }
      <div class="row end">
        <LanguageSwitch/>
        <a class="own-account" href="/account" aria-label={say(:your_account)}>
          <Avatar name={@me.name}/>
          <span class="wide-only">{@me.name}</span>
        </a>
        <button
          class="ghost icon"
          aria-label={say(:sign_out)}
          data-tip={say(:sign_out)}
          on.click={Server.sign_out("/")}
        >
          <Icon name={icons.log_out}/>
        </button>
      </div>
    </header>
    if @me.role is not :guest {
      <CalledOffNotice/>
      <OffersNotice/>
    }
    children()
  </div>
}

// The label is in the other language, since it's for someone who can't read this one.
pub view LanguageSwitch() {
  live is_chinese = locale.language().starts_with("zh")
  live other = if @is_chinese { "English" } else { "中文" }

  <a
    class="button ghost icon"
    href={here_in(if @is_chinese { "en" } else { "zh-TW" })}
    aria-label={@other}
    data-tip={@other}
  >
    <Icon name={icons.languages}/>
  </a>
}

// The rest of the address is kept, since it may have the board's day or a mailed link's code.
fn here_in(language: Str) -> Href {
  address = router.with_current_query("?lang={language}")
  if router.fragment().is_empty() { address } else { "{address}#{router.fragment()}" }
}

// An input and its label. If what's typed is refused, Stet puts the reason after the label, inside
// the div.
pub view Field(label: Str, ...input) {<div><label>{label} <input .../></label></div>}

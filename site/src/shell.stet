// The frame around the screens that need an account.
import avatar { Avatar }
import icons { Icon }
import router
import widgets/dialog
import widgets/menus
import widgets/toasts
import ../../src/account { Me }
import ./layout { Layout }

pub view Shell(children: view()) in Layout {
  live me = await Server.account.me()

  task live { await Server.follow_changes() }

  // Nothing is saved at midnight, so a tab that's left open has to ask for the new day. It keeps
  // asking, in case this device's clock is ahead of the server's.
  task turn_the_page {
    restart on @me.today_ends

    await sleep(max(0s, @me.today_ends - Clock.now()))
    loop {
      Server.refresh()
      await sleep(30s)
    }
  }

  <div class="shell">
    <header>
      <a class="brand" href="/"><Icon name={icons.calendar_heart}/>"On Your Twelfth Day"</a>
      <Navigation me={@me}/>
      <div class="row">
        <menus.Menu aria-label="Account menu" class="ghost">
          view label() {
            <Avatar name={@me.name}/>
            <span class="wide-only">{@me.name}</span>
          }
          <menus.MenuLink href="/account">"Your account"</menus.MenuLink>
          <menus.MenuItem on.click={Server.sign_out("/")}>"Sign out"</menus.MenuItem>
        </menus.Menu>
      </div>
    </header>
    <main class="flow">children()</main>
  </div>
  <dialog.ConfirmDialog/>
  <toasts.ToastList/>
}

view Navigation(me: Me) {
  live section = router.segments().first() else ""

  <nav>
    if me.stage is not none {
      <a href="/" aria-current={if @section == "" { "page" }}>
        <Icon name={icons.sunrise}/>"Today"
      </a>
    }
    if me.is_staff {
      <a href="/people" aria-current={if @section == "people" { "page" }}>
        <Icon name={icons.users}/>"People"
      </a>
    }
  </nav>
}

// The frame around the screens that need an account.
import avatar { Avatar }
import icons { Icon }
import router
import widgets/dialog
import widgets/menus
import widgets/toasts
import ../../src/account { Me }
import ./layout { Layout }

pub view Shell(children: view()) in Layout {
  live me = await Server.account.me()

  task live { await Server.follow_changes() }

  // Nothing is saved at midnight, so a tab that's left open has to ask for the new day. It keeps
  // asking, in case this device's clock is ahead of the server's.
  task turn_the_page {
    restart on @me.today_ends

    await sleep(max(0s, @me.today_ends - Clock.now()))
    loop {
      Server.refresh()
      await sleep(30s)
    }
  }

  <div class="shell">
    <header>
      <a class="brand" href="/"><Icon name={icons.calendar_heart}/>"On Your Twelfth Day"</a>
      if @me.stage is not none or @me.is_staff { <Navigation me={@me}/> }
      <div class="row end">
        <menus.Menu aria-label="Account menu" class="ghost">
          view label() {
            <Avatar name={@me.name}/>
            <span class="wide-only">{@me.name}</span>
          }
          <menus.MenuLink href="/account">"Your account"</menus.MenuLink>
          <menus.MenuItem on.click={Server.sign_out("/")}>"Sign out"</menus.MenuItem>
        </menus.Menu>
      </div>
    </header>
    <main class="flow">children()</main>
  </div>
  <dialog.ConfirmDialog/>
  <toasts.ToastList/>
}

view Navigation(me: Me) {
  <nav>
    if me.stage is not none {
      <NavLink to="/" section=""><Icon name={icons.sunrise}/>"Today"</NavLink>
    }
    if me.is_staff {
      <NavLink to="/desk" section="desk"><Icon name={icons.inbox}/>"Desk"</NavLink>
    }
    <NavLink to="/questions" section="questions">
      <Icon name={icons.calendar_days}/>"Questions"
    </NavLink>
    if me.stage is not none {
      <NavLink to="/yours" section="yours"><Icon name={icons.hand}/>"Yours"</NavLink>
    }
    if me.is_staff {
      <NavLink to="/confusion" section="confusion">
        <Icon name={icons.chart_column}/>"Confusion"
      </NavLink>
      <NavLink to="/people" section="people"><Icon name={icons.users}/>"People"</NavLink>
    }
  </nav>
}

// `section` is the first segment of the addresses at which this link is the current one.
view NavLink(to: Href, section: Str, children: view()) {
  <a href={to} aria-current={if (router.segments().first() else "") == section { "page" }}>
    children()
  </a>
}

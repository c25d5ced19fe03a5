// A proposal's alternatives and phases, drawn with time running across and alternatives stacked.
import icons { Icon }
import ../../src/links { Links, Relative }
import ./decision_panel { StandingBadge }
import ./link_forms { LinkDialog }

pub view LinksSection(links: Links, children: view()) {
  var is_changing = false

  <section id="links">
    <header>
      <h2>"Alternatives and phases"</h2>
      if links.may_change {
        <button class="ghost" on.click={@is_changing = true}>"Change link"</button>
      }
      children()
    </header>
    if links.family.size == 1 {
      <p class="muted">"It stands alone, so it's added to whatever else may be signed."</p>
    } else {
      <div class="family"><Phases links={links} follows={none}/></div>
    }
    if @is_changing {
      <LinkDialog links={links} on.close={@is_changing = false}/>
    }
  </section>
}

// The proposals that follow one phase, with each set of alternatives in a box.
view Phases(links: Links, follows: Text?) {
  live here = links.family.filter(it => it.follows == follows)

  <div class="phases">
    for choice in Set.of(@here.map(it => it.choice)) {
      options = @here.filter(it => it.choice == choice)
      <div class="choice" class.several={options.size > 1}>
        if options.size > 1 { <small>"At most one of"</small> }
        for option in options { <Branch links={links} relative={option}/> }
      </div>
    }
  </div>
}

view Branch(links: Links, relative: Relative) {
  <div class="branch">
    <a
      class="relative {relative.standing.name}"
      href="/proposals/{relative.id}"
      aria-current={if relative.id == links.id { "page" }}
    >
      <b>{relative.title}</b>
      <span>
        <StandingBadge standing={relative.standing}/>
        <span>"{relative.total_hours.with_commas()} h"</span>
      </span>
    </a>
    if links.family.any(it => it.follows == relative.id) {
      <span class="then"><Icon name={icons.arrow_right}/>"then"</span>
      <Phases links={links} follows={relative.id}/>
    }
  </div>
}

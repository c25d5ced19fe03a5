// A proposal's alternatives and phases, drawn with time running across and alternatives stacked.
import icons { Icon }
import ../../src/links { Links, Relative }
import ./link_forms { LinkDialog }
import ./standing_badge { StandingBadge }

pub view LinksSection(links: Links, children: view()) {
  live start = start_of(links)
  live nearby = Links { ..links, family: phases_after(links.family, @start) }
  var is_changing = false

  <section id="links">
    <header>
      <h2>"Alternatives and phases"</h2>
      if links.may_change {
        <button class="ghost" on.click={@is_changing = true}>"Change link"</button>
      }
      children()
    </header>
    if links.family.size == 1 {
      <p class="muted">"It stands alone, so it's added to whatever else may be signed."</p>
    } else {
      <div class="family"><Phases links={@nearby} follows={@start}/></div>
    }
    if @nearby.family.size < links.family.size {
      <p class="muted">"Only the nearest phases are drawn. Open one at either end to see more."</p>
    }
    if @is_changing {
      <LinkDialog links={links} on.close={@is_changing = false}/>
    }
  </section>
}

// Each phase is drawn inside the one before it, and a browser runs out of stack at about 60.
const max_depth_drawn = 16

// The phase after which the drawing starts, or none to start with the first.
fn start_of(links: Links) -> Text? {
  var start: Text? = links.id
  for _ in 0..max_depth_drawn / 2 {
    id = try start
    start = copy links.family.first_where(it => it.id == id)?.follows
  }

  start
}

fn phases_after(family: [Relative], start: Text?) -> List<Relative> {
  var drawn = List<Relative>(), earlier = Set.of([copy start])
  for _ in 0..max_depth_drawn {
    level = family.filter(it => earlier.has(it.follows))
    earlier = Set.of(level.map(it => some(it.id)))
    drawn.append(level)
  }

  drawn
}

// The proposals that follow one phase, with each set of alternatives in a box.
view Phases(links: Links, follows: Text?) {
  live here = links.family.filter(it => it.follows == follows)

  <div class="phases">
    for choice in Set.of(@here.map(it => it.choice)) {
      options = @here.filter(it => it.choice == choice)
      <div class="choice" class.several={options.size > 1}>
        if options.size > 1 { <small>"At most one of"</small> }
        for option in options { <Branch links={links} relative={option}/> }
      </div>
    }
  </div>
}

view Branch(links: Links, relative: Relative) {
  <div class="branch">
    <a
      class="relative {relative.standing.name}"
      href="/proposals/{relative.id}"
      aria-current={if relative.id == links.id { "page" }}
    >
      <b>{relative.title}</b>
      <span>
        <StandingBadge standing={relative.standing}/>
        <span>"{relative.total_hours.with_commas()} h"</span>
      </span>
    </a>
    if links.family.any(it => it.follows == relative.id) {
      <span class="then"><Icon name={icons.arrow_right}/>"then"</span>
      <Phases links={links} follows={relative.id}/>
    }
  </div>
}

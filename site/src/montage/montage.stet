// The closing montage: a postcard from each traveler in turn, beside a list of them all.
import icons { Icon }
import ../game
import ../panels/stars { Stars }
import ../rules/shift { Shift }
import ./endings { Ending }
import ./postcard { Postcard }
import ./stories { story_of }

const time_per_postcard = 5s

pub view Montage(all: List<Ending>) {
  var shown = 0
  var is_rolling = true

  task roll {
    run while @is_rolling

    loop {
      await sleep(time_per_postcard)
      @shown = (@shown + 1) % all.size
    }
  }

  fn stop_at(index: Int) {
    @shown = index.floor_mod(all.size)
    @is_rolling = false
    Window.scroll_into_view("projector")
  }

  <div class="montage">
    <Verdict right={endings.score(all)} total={all.size}/>
    <section id="projector" class="projector" aria-label="Postcards">
      if all.get(@shown) is some(ending) { <Postcard key={@shown} ending={ending}/> }
      <div class="row">
        <button class="icon" aria-label="Previous postcard" on.click={stop_at(@shown - 1)}>
          <Icon name={icons.chevron_left}/>
        </button>
        <button on.click={@is_rolling = not @is_rolling}>
          if @is_rolling { "Stop the slides" } else { "Play the slides" }
        </button>
        <button class="icon" aria-label="Next postcard" on.click={stop_at(@shown + 1)}>
          <Icon name={icons.chevron_right}/>
        </button>
      </div>
    </section>
    <section class="everybody" class.crowded={all.size > 12} aria-label="What everybody unpacked">
      for index, ending in all {
        <button
          class="plain"
          class.right={ending.is_right()}
          aria-pressed={index == @shown}
          on.click={stop_at(index)}
        >
          <span class="item"><Icon name={story_of(ending.bag_owner).icon}/></span>
          <strong>{ending.traveler.first_name}</strong>
          <span class="contents">{ending.contents()}</span>
        </button>
      }
    </section>
  </div>
}

table headline(stars: Int) -> Str {
  3    => "Everyone has the right bag!"
  2    => "Nearly all present and correct."
  1    => "A mixed bag."
  else => "There will be letters."
}

view Verdict(right: Int, total: Int) {
  live earned = endings.stars(right, total)
  live shift = game.station.shift

  <header>
    <div>
      <h1 tabindex="-1" autofocus>{headline(@earned)}</h1>
      <p>
        <Stars earned={@earned}/>
        <span class="score">
          "{right} of {total} unpacked their own bag, after {game.station.bump_count.with_noun("bump", "bumps")}."
        </span>
      </p>
    </div>
    <div class="row">
      if Shift.all.get(Int(@shift) + 1) is some(next) {
        <button class="primary" on.click={game.start(next)}>"Next shift"</button>
      }
      <button on.click={game.start(@shift)}>"Play again"</button>
      <button on.click={game.quit()}>"All shifts"</button>
    </div>
  </header>
}

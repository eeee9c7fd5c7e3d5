// The card that shows when a voyage is over.
import icons { Icon }
import notices { Notices }
import ./logbook
import ./rules/level_id { LevelId }
import ./rules/levels
import ./rules/voyage
import ./session

pub view Ending(on.browse) {
  <section class="ending" aria-label="The voyage is over">
    if session.is_won { <Home on.browse={on.browse()}/> } else { <Drained/> }
  </section>
}

view Home(on.browse) {
  live moves = session.voyage.moves
  live par = session.level.par
  live next = session.current.next()

  <Stars count={voyage.stars(@moves, @par)}/>
  <h2>"Safe home!"</h2>
  <p>
    "{@moves.with_noun("twig move", "twig moves")}. "
    if @moves <= @par { "It can't be done in fewer." } else { "It can be done in {@par}." }
  </p>
  if @next is none and session.current is :dealt(weather, _) {
    <p>"That was the last {weather.title}."</p>
  } else if @next is none {
    <p>
      "That was the last gutter. You have {logbook.total_stars} of {3 * levels.all.size} stars."
    </p>
  }
  <Choices>
    <button on.click={session.restart()}>"Sail again"</button>
    if @next is some(next) {
      <button class="primary" autofocus on.click={session.open_level(next)}>"Next gutter"</button>
    } else {
      <button class="primary" autofocus on.click={on.browse()}>"See them all"</button>
    }
  </Choices>
  if @next is none and session.current is :drawn(_) { <FirstDrizzle/> }
}

view FirstDrizzle() {
  id = LevelId.dealt(:drizzle, logbook.first_not_home(:drizzle) else return)

  <button on.click={session.open_level(id)}>
    <Icon name={icons.cloud_drizzle}/>"Sail {id.name()}"
  </button>
}

view Drained() {
  <h2>"Down the drain"</h2>
  <p>"Luckily, there's plenty more paper."</p>
  <Choices>
    <button on.click={session.take_back()}>"Step back"</button>
    <button class="primary" autofocus on.click={session.restart()}>"Fold another"</button>
  </Choices>
}

// A notice, such as that a win couldn't be saved, would otherwise float over the buttons.
view Choices(children: view()) {
  <div class="choices">
    <Notices class="warnings"/>
    <Notices status class="warnings"/>
    <div class="row">children()</div>
  </div>
}

pub view Stars(count: Int) {
  <span class="stars" role="img" aria-label="{count} of 3 stars">
    for star in 1..=3 {
      <span class.earned={star <= count}><Icon name={icons.star}/></span>
    }
  </span>
}

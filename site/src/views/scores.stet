// Whose turn it is, and how the two players stand.
import icons { Icon }
import ../rules/ball
import ../rules/position { Player }
import ../state/session

fn headline() -> Text {
  match session.current.outcome() {
    none => "{session.name_of(session.now.mover)} to play"
    some(:drawn) => "A draw, six all"
    some(:won(player)) => "{session.name_of(player)} wins, {session.now.score(player)} to {session.now.score(player.rival())}"
  }
}

pub view Scores() {
  <section class="scores" aria-label="Score">
    <div class="news" role="status"><h2>{headline()}</h2></div>
    for player in Player.all { <Side player={player}/> }
  </section>
}

view Side(player: Player) {
  live now = session.now
  live pulls = @now.pulls_left(player)

  <div class="player {player.name}" class.to-move={@now.mover == player and not @now.is_complete()}>
    <h3>{session.name_of(player)}</h3>
    <p class="total">"{@now.score(player)}"</p>
    <p class="pulls">
      for pull in 0..position.pulls_each {
        <span class.spent={pull >= @pulls}><Icon name={icons.hand}/></span>
      }
      "{@pulls.with_noun("pull", "pulls")} left"
    </p>
    <p class="claims">
      for point in ball.points {
        if @now.claimant(point) == player {
          <span class="point" class.sealed={@now.is_sealed(point)}>{ball.point_name(point)}</span>
        }
      }
      if @now.score(player) == 0 { "No points yet" }
    </p>
  </div>
}

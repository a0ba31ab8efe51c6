// Whose turn it is, and how the two players stand.
import icons { Icon }
import ../rules/ball
import ../rules/position { Player }
import ../state/news
import ../state/shown

pub view Scores() {
  <section class="scores" aria-label="Score">
    <div class="news" role="status">
      <h2>{news.headline(shown.game, shown.names)}</h2>
      <p>{news.last_move()}</p>
    </div>
    for player in Player.all { <Side player={player}/> }
  </section>
}

view Side(player: Player) {
  live name = shown.names.of_player(player)
  live now = shown.now
  live pulls_left = @now.pulls_left(player)

  <div class="player {player.name}" class.to-move={@now.mover == player and not @now.is_complete()}>
    <h3>
      {@name.title}
      if @name.aside is some(aside) { <small>" {aside}"</small> }
    </h3>
    <p class="total">"{@now.score(player)}"</p>
    <p class="pulls">
      for pull in 0..shown.allowance.of_player(player) {
        <span class.spent={pull >= @pulls_left}><Icon name={icons.hand}/></span>
      }
      "{@pulls_left.with_noun("pull", "pulls")} left"
    </p>
    <p class="claims">
      for point in ball.points {
        if @now.claimant(point) == player {
          <span class="point" class.sealed={@now.is_sealed(point)}>{ball.point_name(point)}</span>
        }
      }
      if @now.score(player) == 0 { "No points yet" }
    </p>
  </div>
}

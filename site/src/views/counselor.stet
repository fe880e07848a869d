import ../game

pub view Counselor() {
  <section class="panel counselor" data-tone={game.remark.tone.name} aria-label="Counselor">
    <div class="words" role="status">
      <h2>{game.remark.title}</h2>
      for i, line in game.remark.lines key i { <p>{line}</p> }
    </div>
  </section>
}

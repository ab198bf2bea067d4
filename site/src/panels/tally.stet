// What has become of the larvae so far, written as a sum.
import ../rules/population { Census }

pub view Tally(census: Census) {
  <dl class="tally">
    <Count label="Drifting" count={census.drifting}/>
    <Count label="Exploring" count={census.exploring}/>
    <Count label="Settled" count={census.settled}/>
    <Count label="Lost" count={census.lost}/>
    <Count label="Released" count={census.released}/>
  </dl>
}

view Count(label: Str, count: Int) {
  <div><dt>{label}</dt><dd>{count.with_commas()}</dd></div>
}

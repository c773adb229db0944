// The small print, which says how the page counts.
import ./trades { Trade }
import ./words

pub view Method() {
  live drying_times = Trade.all
    .filter(trade => trade.drying_days > 0)
    .map(trade => "{trade.name} {words.days(trade.drying_days)}")

  <footer class="method">
    <p>
      <b>"Reading the lines. "</b>
      "A steep line is a quick crew, and a dotted one has stopped or changed floors. Where two lines spread apart, floors stand empty. Where they meet, the crew behind has to wait."
    </p>
    <p>
      <b>"One status a day. "</b>
      "A floor-day is one floor for one working day, from the floor's first concrete to its last joinery. A crew's days run from its first record to its last. Weekends aren't counted, even for drying."
    </p>
    <p>
      <b>"Drying isn't waste. "</b>
      "The times allowed are {words.listed(@drying_times)}. Nobody answers for those days, or for a crew that waits them out."
    </p>
    <p>
      <b>"Who is blamed. "</b>
      "A trade answers for a floor only once all the work before it is finished and dry. An empty floor goes to the trade that it's waiting for. So does a blocked crew, unless that trade is at work there and would have been done but for its own wait. The trade with the most lost days set the pace."
    </p>
  </footer>
}

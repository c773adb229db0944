// The small print, which says how the page counts.
import ./trades { Trade }
import ./words

pub view Method() {
  live drying_times = Trade.all
    .filter(trade => trade.drying_days > 0)
    .map(trade => "{trade.name} {words.days(trade.drying_days)}")

  <footer class="method">
    <p>
      <b>"Reading the lines. "</b>
      "A steep line is a quick crew, and a dotted one has stopped or changed floors. Where two lines spread apart, floors stand empty. Where they meet, the crew behind has to wait."
    </p>
    <p>
      <b>"One status a day. "</b>
      "A floor-day is one floor for one working day, from the floor's first concrete to its last joinery. A crew's days run from its first record until it has finished every floor. Weekends aren't counted, and nothing dries over one."
    </p>
    <p>
      <b>"Drying isn't waste. "</b>
      "The times allowed are {words.listed(@drying_times)}. Nobody answers for those days, or for a crew that waits them out."
    </p>
    <p>
      <b>"Who is blamed. "</b>
      "A trade answers for a floor only once all the work before it is finished and dry. An empty floor goes to the trade that it's waiting for, whoever began the queue, and even if that crew hasn't started."
    </p>
    <p>
      <b>"Who is excused. "</b>
      "A blocked crew's day goes to the trade that has the floor, unless that trade is at work there and would have been done but for its own wait. It's excused only for the days that it waited, blocked or for drying. Days called away count against it."
    </p>
    <p>
      <b>"Two findings. "</b>
      "The pace setter has the most days at work or off site on the brushed floors, over all weeks. Days blocked, waiting on drying or before its first record never count. Days lost waiting for a trade are its empty floor-days plus its blocked crew-days, and follow the brushed weeks too."
    </p>
  </footer>
}

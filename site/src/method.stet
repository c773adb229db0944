// The small print, which says how the page counts.
import ./trades { Trade }
import ./words

pub view Method() {
  live drying_times = Trade.all
    .filter(trade => trade.drying_days > 0)
    .map(trade => "{trade.name} {words.days(trade.drying_days)}")

  <footer class="method">
    <p>
      <b>"Reading the lines. "</b>
      "A steep line is a quick crew, and a dotted one has stopped or changed floors. Where two lines spread apart, floors stand empty. Where they meet, the crew behind has to wait. A line ends where its crew has reached."
    </p>
    <p>
      <b>"One status a day. "</b>
      "A floor-day is one floor for one working day, from the floor's first concrete to its last joinery. A crew's days run from its first record until it has finished every floor. Weekends aren't counted, and nothing dries over one. Two trades on a floor make one floor-day, and a crew on two floors makes one crew-day, in a brush of either or both."
    </p>
    <p>
      <b>"Drying isn't waste. "</b>
      "The times allowed are {words.listed(@drying_times)}. Nobody answers for those days, or for a crew that waits them out."
    </p>
    <p>
      <b>"Who is blamed. "</b>
      "A trade answers for a floor only once all the work before it is finished and dry. An empty floor goes to the trade that it's waiting for, whoever began the queue, and even if that crew hasn't started."
    </p>
    <p>
      <b>"Who is excused. "</b>
      "A blocked crew's day goes to the trade that has the floor, unless that trade is at work there and would have been done but for its own wait. It's excused only for the days that it waited, blocked or for drying. Days called away count against it. It has no excuse on a floor that it hasn't finished, so later records can move a blocked day's blame."
    </p>
    <p>
      <b>"Two findings. "</b>
      "The pace setter has the most days at work or off site a floor, on the brushed floors that it has finished, over all weeks. Days blocked, waiting on drying or before its first record never count. Days lost waiting for a trade are its empty floor-days plus its blocked crew-days, and follow the brushed weeks too."
    </p>
    <p>
      <b>"A job under way. "</b>
      "A trade finishes a floor only when a record says “done”. Until then its idle days there are left unfinished, and its drying hasn't begun. The latest record's date ends the count, and later records never change what a floor was doing on a day that's been counted."
    </p>
    <p>
      <b>"When the site was closed. "</b>
      "In your own records, a line “date,closed” marks such a day. Unbuilt and done floors stay so, and a drying floor goes on drying. Every other floor is “Site closed”, which is waste but is put down to no trade. The day is in no crew's days, so it doesn't count towards the pace. Excuses on other days are judged as if the site had been open."
    </p>
    <p>
      <b>"Your own records. "</b>
      "They stay in this browser, and a link to the page doesn't carry them. “Save records” downloads whichever site or replay is open, in the form that “My records” opens."
    </p>
  </footer>
}

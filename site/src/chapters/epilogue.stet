// The true story behind the essay, and the model's small print.
pub view Epilogue() {
  <section class="chapter" id="ending">
    <div class="lead">
      <h2>"It really happens"</h2>
      <p>
        "Ayla and Burak are invented, but their robots aren’t. In April 2011 the biologist Michael Eisen found two sellers on Amazon asking millions of dollars for "
        <i>"The Making of a Fly"</i>
        ". Once a day, one set its price to 0.9983 times the other’s, and the other answered with about 1.27 times that. The book peaked at $23,698,655.93, plus $3.99 for shipping."
      </p>
      <p>
        "Each rule made sense, as long as somebody else knew what the book was worth. So when a number looks mad, don’t look for the madman. Look for the loop."
      </p>
    </div>
    <aside class="slip">
      <h3>"The small print"</h3>
      <ul>
        <li>
          "Every price is a whole number of kuruş, a hundred to the lira. A robot rounds to the nearest, and a half goes up."
        </li>
        <li>
          "A robot that ends in 90 kuruş then goes to the nearest such price, and halfway goes up. Its limits come last, so on a floor or a ceiling it asks just that. An opening price is never rounded."
        </li>
        <li>
          "The site takes prices from ₺0.01 to ₺9,999,999.99. Those are the limits of any shop that has none of its own."
        </li>
        <li>
          "Each day the shops take turns in alphabetical order, and each sees what the earlier ones have just done. If two rivals tie, the earlier gets the blame."
        </li>
        <li>
          "A rewritten rule holds from that shop’s turn on its day. If the price is outside the new limits, the robot takes that turn even if it isn’t due."
        </li>
        <li>
          "A cycle is declared only when every price comes back on the same weekday, or on any day if no robot minds which day it is. The search stops after three years."
        </li>
        <li>
          "With rewrites, the headline counts only what happens from the last one’s day. A cycle must begin on or after that day, and only the last rules decide whether the weekday matters."
        </li>
        <li>"Nobody ever buys the book."</li>
      </ul>
    </aside>
  </section>
}

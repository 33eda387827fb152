// The title, and the paperback with its price stickers.
import ./amounts { lira_text }
import ./scenes { burak, first_story }

// These are prices that Burak really asks in the first chapter's market.
live story = first_story()
live stickers = [0, 9, 22, 41, 60, 78].map(day => @story.day(day).prices[burak])

pub view Masthead() {
  <header>
    <div class="spread">
      <div class="words">
        <p class="kicker">"An essay with numbers you can drag"</p>
        <h1>"The " <em>"Million Lira"</em> " Paperback"</h1>
        <p class="standfirst">
          "The spine is cracked, and there’s a tea ring on the cover. It isn’t signed, and it isn’t rare. "
          "Yet on a Turkish used book site it costs as much as a car, and the man who’s selling it is as baffled as you are."
        </p>
        <a href="#guess">"Nobody typed that price. So where did it come from? ↓"</a>
      </div>
      <div class="book">
        <Cover/>
        for i, price in @stickers key i {
          <span class="sticker sticker-{i}">{lira_text(price)}</span>
        }
      </div>
    </div>
  </header>
}

view Cover() {
  <svg
    viewBox="0 0 260 380"
    role="img"
    aria-label="A worn paperback called Son Vapur, The Last Ferry"
  >
    <path d="M6 5 H258 V377 H6 Z" fill="#cdbf9f"/>
    <path d="M0 0 H226 L252 26 V380 H0 Z" fill="#f1e4c6"/>
    <path d="M226 0 V26 H252 Z" fill="#fffaee"/>
    <g text-anchor="middle" fill="#23404a">
      <text x="130" y="44" font-size="11" letter-spacing="3">"NERMİN KARAYEL"</text>
      <text x="130" y="90" font-size="40" font-weight="700">"Son Vapur"</text>
      <text x="130" y="114" font-size="13" font-style="italic">"roman"</text>
    </g>
    <circle cx="165" cy="205" r="56" fill="#d9573b"/>
    <path
      d="M0 250 V222 H26 V178 L29 160 L32 178 V222 H40 A14 14 0 0 1 54 208 A25 25 0 0 1 104 208 A14 14 0 0 1 118 222 H126 V178 L129 160 L132 178 V228 H160 V234 H208 V200 H205 L216 174 L227 200 H224 V230 H252 V250 Z"
      fill="#23404a"
    />
    <path d="M0 248 H252 V380 H0 Z" fill="#2b8590"/>
    <path
      d="M70 292 H190 L180 306 H78 Z M84 280 H174 V290 H84 Z M98 270 H158 V278 H98 Z"
      fill="#fffaee"
    />
    <path d="M122 254 H134 V269 H122 Z" fill="#f3c948"/>
    <path d="M90 285 H170" stroke="#23404a" stroke-width="4" stroke-dasharray="5 4"/>
    <path
      d="M30 316 H120 M140 320 H230 M60 336 H170 M24 356 H80 M150 354 H214"
      stroke="#fffaee"
      opacity="0.4"
      stroke-width="2"
    />
    <circle
      cx="66"
      cy="128"
      r="32"
      fill="none"
      stroke="#96601f"
      stroke-width="4"
      stroke-dasharray="130 9 50 12"
      opacity="0.25"
    />
    <path d="M0 0 H12 V380 H0 Z" opacity="0.16"/>
  </svg>
}

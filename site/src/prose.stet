// Small pieces of the essay's text.
import ./seller { Shop }
import ./wording { name_of }

pub view Name(shop: Shop) {
  <b class="name shop-{shop}">{name_of(shop)}</b>
}

pub view Heading(number: Int, title: Str) {
  <h2><span class="numeral" aria-hidden="true">"{number}"</span>{title}</h2>
}

// Small pieces of the essay's text.
import ./money { Markup }
import ./shop { Shop }
import ./wording { factor_text, name_of, product_text }

pub view Name(shop: Shop) {
  <b class="name shop-{shop}">{name_of(shop)}</b>
}

pub view Heading(number: Int, title: Str) {
  <h2><span class="numeral" aria-hidden="true">"{number}"</span>{title}</h2>
}

// A loop's percentages, multiplied out.
pub view Product(shops: [Shop], markups: [Markup]) {
  <span class="product">
    for i, shop in shops key i {
      if i > 0 { " × " }
      <span class="name shop-{shop}">{factor_text(markups[i])}</span>
    }
    " {product_text(markups)}"
  </span>
}

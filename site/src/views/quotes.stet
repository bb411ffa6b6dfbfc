// The agencies' quotes side by side, each with what the term would cost under it.
import icons { Icon }
import ../rules/money { Money }
import ../rules/quote { Quote }
import ../rules/schedule { book_term }
import ../state
import ./controls { IconButton }
import ./quote_form { QuoteForm }
import ./quote_terms { QuoteTerms }
import ./words { dollars }

data Priced { key id: Int, quote: Quote, cost: Money, extra: Money }

fn choose(quote: Quote) {
  state.change("Now using {quote.agency}.", plan => plan.quote_id = quote.id)
}

fn remove(quote: Quote) {
  state.change("Removed {quote.agency}.", plan => plan.remove_quote(quote.id))
}

pub view Quotes() {
  var is_adding = false
  live offers = state.plan.quotes.map(quote => {
    days = book_term(state.plan, quote)
    Priced {
      id: quote.id,
      quote,
      cost: days.sum(day => day.total()),
      extra: days.sum(day => day.extra()),
    }
  })

  live lowest = @offers.min_by(offer => offer.cost)?.cost else 0

  <section>
    <header>
      <hgroup>
        <h2>"Agency terms"</h2>
        <p>"The lowest hourly rate isn't always the cheapest term. Add a quote to compare."</p>
      </hgroup>
      <button class="primary" on.click={@is_adding = true}>
        <Icon name={icons.plus}/>"Add a quote"
      </button>
    </header>
    <div class="quotes" tabindex="-1">
      for offer in @offers {
        <QuoteCard quote={offer.quote} cost={offer.cost} extra={offer.extra} lowest={@lowest}/>
      }
    </div>
  </section>
  if @is_adding {
    <QuoteForm key="new" quote={state.quote} is_new={true} on.close={@is_adding = false}/>
  }
}

view QuoteCard(quote: Quote, cost: Money, extra: Money, lowest: Money) {
  var is_editing = false
  live is_chosen = quote.id == state.quote.id
  live has_rivals = state.plan.quotes.size > 1

  <article class="card stack" class.chosen={@is_chosen}>
    <div>
      <h3>{quote.agency}</h3>
      <p class="row cost">
        <strong>{dollars(cost)}</strong>
        if cost > lowest {
          <span class="badge warning">"{dollars(cost - lowest)} more"</span>
        } else if @has_rivals {
          <span class="badge success">"Lowest"</span>
        }
      </p>
      if quote.has_extra() {
        <p class="muted extra">
          "{dollars(extra)} of this is the extra for evenings and weekends."
        </p>
      }
    </div>
    <div class="row">
      <button aria-label="Edit terms of {quote.agency}" on.click={@is_editing = true}>
        <Icon name={icons.pencil}/>"Edit terms"
      </button>
      if @is_chosen {
        <span class="status success">"Used in the estimate"</span>
      } else {
        <button aria-label="Use this quote from {quote.agency}" on.click={choose(quote)}>
          "Use this quote"
        </button>
      }
      if @has_rivals {
        <span class="end">
          <IconButton icon={icons.trash_2} label="Remove {quote.agency}" on.click={remove(quote)}/>
        </span>
      }
    </div>
    <QuoteTerms quote={quote}/>
  </article>
  if @is_editing {
    <QuoteForm quote={quote} is_new={false} on.close={@is_editing = false}/>
  }
}

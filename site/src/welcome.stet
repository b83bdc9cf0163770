// What a visitor sees: the idea, and the form to sign in.
import ./sign_in { SignInForm }
import ./tour_card { BookCover }

pub view Welcome() {
  <main class="welcome">
    <div class="pitch">
      <div class="books">
        <BookCover cover={:rabbit}/>
        <BookCover cover={:rocket}/>
        <BookCover cover={:turtle}/>
      </div>
      <h1>"Share an author with the school down the road."</h1>
      <p>
        "Neighboring schools split a visiting author's travel and lodging. Commit at today's price, and it can only go down."
      </p>
    </div>
    <SignInForm/>
    <figure>
      <ExampleRow label="You commit" price="$1,150" percent={100}/>
      <ExampleRow label="A neighbor joins" price="$775" percent={67}/>
      <ExampleRow label="Two more join" price="$625" percent={54}/>
      <ExampleRow label="One drops out" price="Still $625" percent={54}/>
      <figcaption class="muted">
        "For a $400 visit, with $600 of travel and $150 a night."
      </figcaption>
    </figure>
  </main>
}

view ExampleRow(label: Str, price: Str, percent: Int) {
  <span>{label}</span>
  <strong style.width="{percent}%">{price}</strong>
}

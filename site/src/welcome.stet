// What a visitor sees: how an evening works, beside the sign-in form.
import icons { Icon }
import ./sign_in { SignInForm }

pub view Welcome() {
  <main class="welcome">
    <section class="night dark stack">
      <p class="eyebrow">"Mutual Interest Evening"</p>
      <h2>"Meet the whole room. Hear only from those you liked too."</h2>
      <ol>
        <li>
          <Icon name={icons.armchair}/>
          "Each round, your phone shows a table with someone new at it."
        </li>
        <li>
          <Icon name={icons.lock}/>
          "After each chat, privately tick romance, friendship, both or neither."
        </li>
        <li>
          <Icon name={icons.blend}/>
          "If you ticked the same thing, you get each other's details at the end."
        </li>
      </ol>
    </section>
    <SignInForm/>
  </main>
}

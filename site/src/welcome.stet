// What a visitor sees at any address.
import icons { Icon }
import ./layout { Brand }
import ./sign_in { SignInForm }

pub view Welcome() {
  <main class="welcome">
    <div class="pitch">
      <Brand/>
      <h1>"Asked privately, " <em>"answered for all."</em></h1>
      <ul>
        <li>
          <Icon name={icons.lock}/>
          <p>
            <strong>"Ask the personnel team in private."</strong>
            "Talk to one adviser until it's settled."
          </p>
        </li>
        <li>
          <Icon name={icons.shield_check}/>
          <p>
            <strong>"You have the last word."</strong>
            "A general version is only shared if you approve its exact wording, and you can take it down at any time."
          </p>
        </li>
        <li>
          <Icon name={icons.book_open}/>
          <p>
            <strong>"Someone may have asked already."</strong>
            "Browse what your colleagues have shared, without their names."
          </p>
        </li>
      </ul>
    </div>
    <SignInForm/>
  </main>
}

// What a visitor sees, beside the form that signs them in.
import icons { Icon }
import ./sign_in { SignInForm }

pub view Welcome() {
  <main class="welcome">
    <section class="pitch">
      <p class="name"><Icon name={icons.ship}/>"Khlong Notices"</p>
      <h1>"A pier is closed. Does it matter to you?"</h1>
      <p>
        "Save your usual canal trip. We test every notice against it, and tell you which boat to take and when you'll arrive."
      </p>
      <svg class="water" viewBox="0 0 400 60" preserveAspectRatio="none" aria-hidden="true">
        <path d="M0 20 Q25 5 50 20 T100 20 T150 20 T200 20 T250 20 T300 20 T350 20 T400 20 V60 H0 Z"/>
        <path d="M-30 38 Q5 24 40 38 T110 38 T180 38 T250 38 T320 38 T390 38 T460 38 V60 H-30 Z"/>
      </svg>
    </section>
    <div class="entry"><SignInForm/></div>
  </main>
}

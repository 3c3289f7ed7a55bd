// The page. Each screen is a view with an address. To add one, write it in a file of its own and
// import that file here.
import calls { CallError }
import site
import ./layout { Layout }
import ./account_screen
import ./case_screen
import ./hide_screen
import ./marks_screen
import ./moderation_screen
import ./my_repairs_screen
import ./new_topic_screen
import ./people_screen
import ./reset_screens
import ./search_screen
import ./thread_screen
import ./topics_screen
import ./welcome { Welcome }

const config = site.Config {}

// This takes a screen's place if there's no such address, or if a query that the screen awaits is
// refused.
view ErrorPage(error: CallError) at else in Layout {
  // If a session has just ended, the layout is already offering a sign-in.
  if error.kind is :signed_out and not Server.session_ended {
    <main class="flow"><Welcome/></main>
  } else {
    // This is drawn inside the shell if that has loaded, and by itself otherwise.
    <div class="refusal stack">
      <h1>{error.message}</h1>
      <p><a href="/">"Back to the forum"</a></p>
    </div>
  }
}

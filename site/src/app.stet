// What to Call the Job: an owner lists her chores, and sees which job title covers them.
import widgets/dialog
import widgets/toasts { ToastList }
import widgets/tooltips { Tooltips }
import ./plan
import ./views/chore_panel { ChorePanel }
import ./views/job_panel { JobPanel }
import ./views/ranking_panel { RankingPanel }

// No control on the page starts over from her own list until she agrees.
claim before plan.start_over(_) {
  plan.has_own_list returned false or dialog.confirm returned true
}

view Page() {
  <div class="awning"></div>
  <div class="page">
    <header class="masthead">
      <h1>"What to Call the Job"</h1>
      <p>
        "List the chores you'd hand over. See which job title covers them, and which belong elsewhere."
      </p>
    </header>
    <main class="desk">
      <ChorePanel/>
      <RankingPanel/>
      <JobPanel/>
    </main>
    <footer class="fine-print">
      "The occupations, their qualifications and their pay are made up, so check the rates and rules where you are. Your list stays in this browser."
    </footer>
  </div>
  <dialog.ConfirmDialog/>
  <ToastList/>
  <Tooltips/>
}

// The dialogs in which a mechanic records a repair, or sends one back.
import calls { Seen }
import widgets/dialog { Dialog }
import widgets/toasts
import ../../src/bench
import ../../src/cards { SetCard, Sight }
import ./layout { DialogButtons }
import ./parts { Day }

pub view RepairForm(card: SetCard, seen: Seen<Sight>, on.close) {
  <Dialog aria-label="Record the work on {card.number}" on.close={on.close()}>
    <form
      on.submit={
        await Server.bench.record(seen, form)
        toasts.show("Recorded. Another mechanic has to sign {card.number} in.", kind: :success)
        await on.close()
      }
    >
      <h2>"Record the work on {card.number}"</h2>
      // None is ticked at first, so a defect can't be closed by an oversight.
      if not card.defects.is_empty() {
        <fieldset name="fixed_ids">
          <legend>"Tick each defect that's dealt with. The rest stay open."</legend>
          for defect in card.defects {
            <label>
              <input type="checkbox" name="fixed_ids" value={defect.id}/>
              "{defect.description} ({defect.severity.label.lower_ascii()})"
            </label>
          }
        </fieldset>
      }
      <label><input type="checkbox" name="is_service"/>"This included the periodic service"</label>
      if card.job?.first_serviced_on is some(day) {
        <small class="muted">
          "The service was recorded on "<Day day={day}/>". It keeps that day if you tick it again."
        </small>
      }
      <div>
        <label>"What did you do?" <textarea name="work" rows="3" required></textarea></label>
      </div>
      <DialogButtons accept="Ready for sign-off" on.cancel={on.close()}/>
    </form>
  </Dialog>
}

pub view SendBackForm(card: SetCard, seen: Seen<Sight>, on.close) {
  <Dialog aria-label="Send {card.number} back to the bench" on.close={on.close()}>
    <form
      on.submit={
        await Server.bench.send_back(seen, form)
        await on.close()
      }
    >
      <h2>"Send {card.number} back to the bench"</h2>
      <div>
        <label>
          "What still needs doing?" <textarea name="reason" rows="3" required></textarea>
        </label>
      </div>
      <DialogButtons accept="Send it back" on.cancel={on.close()}/>
    </form>
  </Dialog>
}

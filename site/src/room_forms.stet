// The dialogs in which a manager adds a room or edits one.
import editing { Draft }
import widgets/dialog
import ../../share/temperature { Scale, Setting, usual_setting }
import ../../src/office { Details, Room }
import ../../src/rooms
import ./layout { Field }

pub view NewRoomDialog(scale: Scale, on.close) {
  var draft = Draft<Details>.blank().preset((edit new) => new.setting.set(usual_setting))

  <dialog.Dialog aria-label="New room" on.close={on.close()}>
    <form
      edits={edit @draft}
      key={1}
      on.submit={
        _ = await Server.rooms.add(form)
        on.close()
      }
    >
      <h2>"New room"</h2>
      <RoomFields details={edit @draft} scale={scale} saved={usual_setting} on.cancel={on.close()}/>
    </form>
  </dialog.Dialog>
}

pub view EditRoomDialog(room: Room, scale: Scale, on.close) {
  var draft = Draft.of(room.details)

  <dialog.Dialog aria-label="Edit room" on.close={on.close()}>
    <form
      edits={edit @draft}
      key={room.id}
      on.submit={
        await Server.rooms.update(room.id, form)
        on.close()
      }
    >
      <h2>"Edit room"</h2>
      <RoomFields
        details={edit @draft}
        scale={scale}
        saved={room.details.setting}
        on.cancel={on.close()}
      />
    </form>
  </dialog.Dialog>
}

view RoomFields(edit details: Draft<Details>, scale: Scale, saved: Setting, on.cancel) {
  // After a change of scale, the saved setting and the chosen one may both lie between degrees.
  live choices = scale.settings_with([saved, @details.setting.value() else saved])

  <Field label="Name" value={edit @details.name} required autofocus autocomplete="off"/>
  <label>
    "Thermostat is set to"
    <select value={edit @details.setting}>
      for setting in @choices {
        <option value="{setting}">{scale.show(setting)}</option>
      }
    </select>
  </label>
  <Field
    label="Desks"
    value={edit @details.desks}
    inputmode="numeric"
    placeholder="No limit"
    autocomplete="off"
  />
  <footer>
    <button type="button" on.click={on.cancel()}>"Cancel"</button>
    <button class="primary">"Save"</button>
  </footer>
}

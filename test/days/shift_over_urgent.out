At 10:00:00: 2 collected, 0 assigned, 0 awaiting confirmation, 2 unserved

Route of Ada (refuse, up to 2000 kg, until 09:00:00)
  08:05:00      broke down

Route of Bo (refuse, up to 2000 kg, until 07:00:00)
  06:30:00  done  100 kg  collect High St (Depot to Cross)
  06:37:00  done    0 kg  unload at the tip
  06:37:00  done    0 kg  park at the depot

Route of Cy (refuse, up to 2000 kg, until 08:30:00)
  06:30:00  done  100 kg  collect Moor Lane (Depot to Moor)
  06:45:00  done    0 kg  unload at the tip
  06:45:00  done    0 kg  park at the depot

Route of Di (refuse, up to 2000 kg, until 07:00:00)
  06:00:00  done  0 kg  park at the depot

The dispatcher's list
  Mill Lane  refuse  unserved
  Clinic Rd  refuse  unserved
  High St    refuse  collected by Bo
  Moor Lane  refuse  collected by Cy

Urgent streets
  Clinic Rd  refuse  on nobody's route

Overtime
  none

Left for tomorrow
  Mill Lane  refuse  shift over: Bo, Di; no current bid: Cy
  Clinic Rd  refuse  no time: Bo; no current bid: Cy; shift over: Di

At 09:00:00: 5 collected, 0 assigned, 0 awaiting confirmation, 0 unserved

Route of Ada (refuse, up to 2000 kg, until 07:00:00)
  06:05:00      broke down

Route of Bo (refuse, up to 2000 kg, until 08:00:00)
  06:30:00  done  100 kg  collect High St (Depot to Cross)
  06:40:00  done  200 kg  collect Mill Lane (Cross to Mill), for Ada
  07:00:00  done  300 kg  collect Clinic Rd (Mill to Clinic), for Ada
  07:04:00  done  400 kg  collect Market St (Clinic to Depot), for Di
  07:09:00  done    0 kg  unload at the tip
  07:09:00  done    0 kg  park at the depot

Route of Cy (refuse, up to 2000 kg, until 07:18:00)
  06:30:00  done  100 kg  collect Moor Lane (Depot to Moor)
  06:45:00  done    0 kg  unload at the tip
  06:45:00  done    0 kg  park at the depot

Route of Di (refuse, up to 2000 kg, until 08:00:00)
  06:06:00      broke down

Route of Ed (refuse, up to 2000 kg, until 08:00:00)
  06:00:00  done  0 kg  park at the depot

The dispatcher's list
  Mill Lane  refuse  collected by Bo
  Clinic Rd  refuse  collected by Bo
  High St    refuse  collected by Bo
  Moor Lane  refuse  collected by Cy
  Market St  refuse  collected by Bo

Left for tomorrow
  none

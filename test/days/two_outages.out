At 13:00:00: 6 collected, 0 assigned, 0 awaiting confirmation, 0 unserved

Route of Ada (refuse, up to 2000 kg, until 12:00:00)
  06:05:00      broke down

Route of Bo (refuse, up to 2000 kg, until 12:00:00)
  06:30:00  done  100 kg  collect High St (Depot to Cross)
  07:00:00  done  200 kg  collect Mill Lane (Cross to Mill)
  07:30:00  done  300 kg  collect Brook Way (Mill to Depot)
  07:41:00  done  400 kg  collect Church Rd (Cross to Church), for Di
  07:48:00  done    0 kg  unload at the tip
  07:48:00  done    0 kg  park at the depot

Route of Cy (refuse, up to 2000 kg, until 12:00:00)
  07:30:00  done  100 kg  collect Moor Lane (Moor to Farm)
  07:40:00  done  200 kg  collect Farm Track (Farm to Moor), for Ada
  07:45:00  done    0 kg  unload at the pit
  07:45:00  done    0 kg  park at the depot

Route of Di (refuse, up to 2000 kg, until 12:00:00)
  07:05:00      broke down

The dispatcher's list
  Farm Track  refuse  collected by Cy
  High St     refuse  collected by Bo
  Mill Lane   refuse  collected by Bo
  Brook Way   refuse  collected by Bo
  Moor Lane   refuse  collected by Cy
  Church Rd   refuse  collected by Bo

Left for tomorrow
  none

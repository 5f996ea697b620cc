stet 55

limits
  // The claim on who makes a permit covers only this module.
  only lockout may use src/serials.stet

// The records of the sites that several tests open, as a foreman would write them.

// The example that the form and README.md give.
pub const elm_wharf = """
  Elm Wharf,4
  2026-09-07,1,Concrete
  2026-09-08,1,Concrete,done
  2026-09-09,2,Concrete
  2026-09-10,2,Concrete,done
  2026-09-16,1,Wiring
  2026-09-18,1,Wiring,done
  2026-09-21,3,Concrete
  """

// A job that's under way.
pub const quay_lane = """
  Quay Lane,3
  2025-09-03,1,Concrete
  2025-09-04,1,Concrete,done
  2025-09-05,2,Concrete
  2025-09-08,2,Concrete,done
  2025-09-11,1,Wiring
  2025-09-12,1,Wiring
  2025-09-15,1,Wiring,done
  2025-09-16,2,Wiring
  2025-09-17,1,Plaster
  2025-09-18,1,Plaster,done
  2025-09-22,3,Concrete
  """

// A job that's under way, and was closed over Christmas.
pub const dock_street = """
  Dock Street,4
  2026-12-03,1,Concrete
  2026-12-04,1,Concrete,done
  2026-12-07,2,Concrete
  2026-12-08,2,Concrete,done
  2026-12-09,3,Concrete
  2026-12-10,3,Concrete,done
  2026-12-11,1,Wiring,done
  2026-12-14,1,Plaster
  2026-12-15,1,Plaster
  2026-12-16,1,Plaster
  2026-12-17,1,Plaster
  2026-12-18,1,Plaster,done
  2026-12-22,2,Wiring
  2026-12-23,2,Wiring
  2026-12-24,closed
  2026-12-25,closed
  2026-12-28,closed
  2026-12-30,2,Wiring,done
  """

// The electricians spend four days on both floors.
pub const twin_yard = """
  Twin Yard,2
  2027-01-04,1,Concrete,done
  2027-01-05,2,Concrete,done
  2027-01-12,1,Wiring
  2027-01-12,2,Wiring
  2027-01-13,1,Wiring
  2027-01-13,2,Wiring
  2027-01-14,1,Wiring
  2027-01-14,2,Wiring
  2027-01-15,1,Wiring,done
  2027-01-15,2,Wiring,done
  """

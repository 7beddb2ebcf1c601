// Progress as earlier versions saved it, which some browser may still have.
part of progress

data ProgressV1 {
  step: Step = :paste,
  headers: List<Text> = [],
  settings: Settings = Settings {},
  repairs: Repairs = Repairs(),
  tried: Repairs = Repairs(),
  receipts: List<Receipt> = [],
  ticks: Ticks = Ticks(),
  earlier_leavers: List<Leaver> = [],
  // Whether `receipts` are set aside.
  is_header_switched: Bool = false,
  set_aside: Choices = Choices {},
  are_repairs_imported: Bool = false,
}

data Choices { headers: List<Text> = [], settings: Settings = Settings {}, ticks: Ticks = Ticks() }

pub ProgressV1 is Json
Choices is Json

fn ProgressV1.upgraded(take self) -> Progress {
  Choices { headers, settings, ticks } = @set_aside
  Progress {
    step: @step,
    headers: @headers,
    settings: @settings,
    repairs: RepairStages(made: @repairs, tried: @tried, are_imported: @are_repairs_imported),
    ticks: @ticks,
    receipts: if @is_header_switched { [] } else { @receipts },
    earlier_leavers: @earlier_leavers,
    set_aside: SetAside {
      headers,
      settings,
      ticks,
      receipts: if @is_header_switched { @receipts } else { [] },
    },
  }
}

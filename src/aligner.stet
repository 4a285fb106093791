// Lines up the sites' reports by the frame in which they were heard, whenever they arrive.
import shared_state { Table, Visitor }
import ./county { SiteId }
import ./signal { Frame, Quality }
import ./voter { Readings }

pub type Aligner {
  pub readonly site_count: Size,
  pub readonly next_frame: Frame = 0,  // The earliest frame that still takes reports.
  waiting: Table<(Frame, SiteId), Quality> = Table(),
}

pub fn Aligner.new(site_count: Size) -> Aligner { Aligner { site_count } }

// What the site has reported for a frame that still takes reports.
pub spec fn Aligner.reported(self, site: SiteId, frame: Frame) -> Quality? {
  @waiting.get((frame, site))
}

pub fn Aligner.visit_tables(edit self, edit visitor: Visitor) { @waiting.visit(edit visitor) }

// Returns false if the report is too late. It replaces any that the site sent for that frame.
pub fn Aligner.add(edit self, site: SiteId, frame: Frame, quality: Quality) -> Bool {
  require site < @site_count
  claim result == (frame >= @next_frame) and @next_frame == old @next_frame

  // A report counts for its own site and frame, and for no other.
  claim every slot: (Frame, SiteId) {
    @waiting.get(slot)
      == if result and slot == (frame, site) { quality } else { old @waiting.get(slot) }
  }

  if frame < @next_frame { return false }
  @waiting.put((frame, site), quality)
  true
}

// Stops waiting for the next frame's reports, and returns them.
pub fn Aligner.close_frame(edit self) -> Readings {
  claim result.size == @site_count and @next_frame == old @next_frame + 1
  claim every site, reading in result { reading == old @waiting.get((@next_frame, site)) }

  // Reports for later frames go on waiting.
  claim every slot: (Frame, SiteId) {
    if slot.0 >= @next_frame { @waiting.get(slot) == old @waiting.get(slot) }
  }

  readings: Readings = List.filled_by(@site_count, site => @waiting.get((@next_frame, site)))
  for site in 0..@site_count { @waiting.remove((@next_frame, site)) }
  @next_frame += 1
  readings
}

// Made-up metrics, in which every letter is this many ems wide. The real ones need a browser.
pub fn even_metrics(width: F32 = 0.5) -> List<Metrics> {
  List.filled(128, Metrics { width, ink: 0.1 })
}

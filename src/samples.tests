// Values that the tests of several modules start from.
import ./terms { LateFee, Terms }

pub fn usual_terms() -> Terms {
  Terms {
    main_services: [:travel, :stay],
    max_shift_minutes: 720,
    max_downgrade_percent: 20,
    max_price_increase_percent: 8,
    cancellation_fee_percent: 10,
    late_cancellation_fees: [
      LateFee { within_days: 70, percent: 50 },
      LateFee { within_days: 14, percent: 100 },
    ],
  }
}

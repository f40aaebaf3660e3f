// None of these rules is in force. Each is still a migration because it has run, and a later step
// drops it.
import server/db_rules

// `assigned_paper_can_run` replaced this, which let the stub be promised.
pub const assigned_paper_exists = db_rules.always(
  "assigned_paper_exists",
  "reel",
  "remaining_mm >= (select coalesce(sum(length_mm), 0) from assignment where reel_id = reel.id)",
)

// `transit_damage_is_the_first_loss` replaced this, which refused transit damage on a reel whose
// tear had only been noted.
pub const transit_damage_comes_first = db_rules.on_insert(
  "transit_damage_comes_first",
  "entry",
  """
    new.kind <> 'transit_damage' or new.grams <= 0 or (
      new.grams = (select gross_g - wrapper_g - core_g - remaining_g from reel where id = new.reel_id)
      and not exists (select 1 from mounting where reel_id = new.reel_id)
      and not exists (
        select 1 from entry other
        where other.reel_id = new.reel_id and other.id <> new.id
          and other.kind not in ('wrapper', 'core')
          and (other.kind <> 'unexplained' or other.grams <> 0)))
    """,
)

// `mounted_reel_keeps_what_its_web_needs` replaced this, which kept all of a short edition's
// mounted reel from other editions.
pub const mounted_reel_serves_its_web_first = db_rules.always(
  "mounted_reel_serves_its_web_first",
  "mounting",
  """
    dismounted_at is not null
    or not exists (
      select 1 from assignment where reel_id = mounting.reel_id and web_id <> mounting.web_id)
    or (select needed_mm from web where id = mounting.web_id) = (
      select coalesce(sum(length_mm), 0) from assignment
      where reel_id = mounting.reel_id and web_id = mounting.web_id)
    """,
)

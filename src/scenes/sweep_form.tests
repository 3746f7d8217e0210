// The form for a sweep, which is on a run's page.
import tasks
import server/scenarios { stored_rows, wait }
import ../main { with_server, with_slow_server }
import ./helpers/clients { sign_up }
import ./helpers/forms { fill_sweep_form, run_fields_in, run_from_form, sweep_fields_in }
import ./helpers/replies { best_mark, grid_in, meets_mark }
import ./helpers/requests { axis, one_to, post_sweep }

test "a sweep is asked for on a run's page, and outlasts that run" with scenarios {
  with_server(() => {
    ann = sign_up("ann")
    form = fill_sweep_form(ann)
    expect form.send(sign_up("bo")).status() == 404
    path = form.send(ann).header("location")
    expect ann.delete("/api/runs/{form.run_id}").status() == 204
    expect ann.get("/api{path}").json_at("results") == post_sweep(ann).json_at("results")

    grid = grid_in(ann.get(path).body)
    expect grid.map(row => row.map(cell => cell.lines.has(meets_mark)))
      == [[false, true], [false, true], [true, true]]
    expect grid.map(row => row.map(cell => cell.lines.has(best_mark)))
      == [[false, true], [false, false], [false, false]]

    fields = run_fields_in(ann.get(grid[1][1].link).body)
    run = ann.get("/api/runs/{run_from_form(ann, fields)}")
    expect run.int_at("summary.steps") == 11 and run.int_at("summary.spilled") == 12
  })
}

test "a sweep that's refused comes back in its form, with the reason" with scenarios {
  with_server(() => {
    ann = sign_up("ann")
    filled = fill_sweep_form(ann)
    for (name, typed, reason) in [
      ("first_values", "4, x", `a whole number or none, and "x" isn't`),
      ("first_values", "4,", "a whole number or none"),
      ("first_values", "4, none", "a ring's size must be"),
      ("first_values", "4, 04", "the same value twice"),
      ("first_values", one_to(51), "100 combinations"),
      ("second_values", " ", "Type the values"),
      ("second_field", "", "Choose the field"),
      ("second_field", "cq_size", "the same field twice"),
      ("p50", "-1", "bound on total p50 must be"),
    ] {
      form = filled.changed(name, typed)
      reply = form.send(ann)
      expect reply.status() == 400 and reply.contains(reason)
      expect sweep_fields_in(reply.body) == form.fields
        and reply.contains("/runs/{form.run_id}/sweeps")
    }

    expect stored_rows("sweeps").is_empty()
  })
}

test "a list that may have thousands separators is refused, and comes back as it was typed"
    with scenarios {
  with_server(() => {
    ann = sign_up("ann")
    sizes = fill_sweep_form(ann).changed("second_field", "").changed("second_values", "")
    for form in [
      sizes.changed("first_values", "4,096, 16,384"),
      sizes.changed("first_values", "1,024, 2,048"),
      sizes.changed("first_values", "64,128,256"),
      sizes
        .changed("first_values", "4, 8")
        .changed("second_field", "reap_limit")
        .changed("second_values", "none, 1,500"),
    ] {
      reply = form.send(ann)
      expect reply.status() == 400 and sweep_fields_in(reply.body) == form.fields
      expect reply.contains("without thousands separators, and put a space after each comma")
    }

    expect stored_rows("sweeps").is_empty()
  })
}

test "any other list is read as the values between its commas" with scenarios {
  with_server(() => {
    ann = sign_up("ann")
    form = fill_sweep_form(ann).changed("second_field", "").changed("second_values", "")
    for (field, typed, values) in [
      ("cq_size", "4096, 16384", "4096,16384"),
      ("cq_size", "64, 128, 256", "64,128,256"),
      ("cq_size", "4,8,16", "4,8,16"),
      ("cq_size", "512,1024", "512,1024"),
      ("reap_limit", "none,100", "null,100"),
    ] {
      path = form
        .changed("first_field", field)
        .changed("first_values", typed)
        .send(ann)
        .header("location")
      expect ann.get("/api{path}").json_at("vary") == "[{axis(field, values)}]"
    }
  })
}

test "whatever is typed in a sweep's form, it comes back as it was sent if it's refused" (
  number: Int,
  text: Text,
) with scenarios {
  with_server(() => {
    ann = sign_up("ann")
    filled = fill_sweep_form(ann)
    for name in filled.fields.keys().filter(name => not name.ends_with("_field")) {
      for typed in ["{number}", text, "1e3", "9".repeat(101)] {
        form = filled.changed(name, typed)
        reply = form.send(ann)
        if reply.status() == 303 { continue }
        expect reply.status() == 400 and sweep_fields_in(reply.body) == form.fields
      }
    }
  })
}

test "a form waits for a long sweep, and comes back if it's sent again meanwhile" with scenarios {
  with_slow_server(() => {
    ann = sign_up("ann").with_timeout(2m)
    form = fill_sweep_form(ann).changed("first_values", one_to(50))
    (first, second) = tasks.all(
      () => form.send(ann),
      () => {
        wait(1s)
        form.send(ann)
      },
    )

    expect first.status() == 303
    expect second.status() == 429 and sweep_fields_in(second.body) == form.fields
  })
}

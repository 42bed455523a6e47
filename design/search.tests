import server/scenarios { run_command }

test "only a level that exists is searched" with scenarios {
  scenarios.run(main, autostart: false, () => {
    for number in -1..=levels.size + 1 {
      expect run_command("{number} 0").exit_code == if 1 <= number <= levels.size { 0 } else { 2 }
    }
  })
}

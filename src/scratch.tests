// Jobs that map files which have been deleted.
import ./layout { Spare }
import ./readings { Reading, TreeReading }
import ./report
import ./reports/expected { expected_report }
import ./testing/builders { follow, follow_tree, gib, reading, region, thread }
import ./testing/random_pages { RandomPages, draw_pages }
import ./testing/server_jobs { launcher, server, solver }

// Each rank has 1 GiB on node 0, and a file of 6 GiB on one of `nodes`. The nodes have these GiB
// free and cached.
fn report_on_ranks(nodes: [Int], spare: [(Int, Int)]) -> Text {
  report.of_family(follow_tree(server, List.filled_by(2, second => TreeReading {
    after_ms: second * 1000,
    spare: spare.map(((free, cached)) => Spare { free: free * gib, file_cache: cached * gib }),
    processes: [launcher("mpirun")] + List.filled_by(nodes.size, rank => {
      file = "7f1000000000 default file=/tmp/scratch{rank}\\040(deleted) dirty=1572864 "
        + "N{nodes[rank]}=1572864 kernelpagesize_kB=4"
      solver(101 + rank, [rank], second * 100, [region([1, 0]), file], rank)
    }),
  })))
}

test "a deleted file goes where its rank is bound" {
  expect report_on_ranks([0, 0, 1], [(1, 12), (10, 6)]) == expected_report("deleted_file_moves")
}

test "its pages aren't room twice, though they're among the node's cached files" {
  expect report_on_ranks([0, 1], [(4, 6), (10, 6)]) == expected_report("deleted_file_in_cache")
}

test "a node that the job's deleted file has filled had no room, as if that were in /dev/shm" {
  (path, cached) = each(("/dev/shm/a", 0), (`/tmp/a\040(deleted)`, 15))
  numa_maps = [region([0, 16]), "7e00 default file={path} N0=15 kernelpagesize_kB=1048576"]
  spare = [Spare { free: 0, file_cache: cached * gib }, Spare { free: 0, file_cache: 0 }]
  history = follow(server, List.filled_by(2, second => {
    Reading { ..reading(server, second, [thread(1, 0, second * 100)], numa_maps), spare }
  }))

  expect report.text(history).contains("Note: memory seems to have had no room")
}

// True if a worker is beside another process's deleted file in a full node's cache.
fn is_crowded_out(job: RandomPages) -> Bool {
  family = job.family()
  family.workers().any(at => {
    history = family.members[at].history
    job.layout.all().any(node => {
      history.settled.spare[node].free * 20 <= job.layout.nodes[node].bytes
        and job.mapped.any(mapped => mapped.any((pid, blocks) => {
          pid != history.job.pid
            and blocks.any(block => block.kind == :scratch and block.sizes[node] > 0)
        }))
    })
  })
}

test "a job gets the same report wherever its deleted files were, apart from their names" {
  set_time_limit(120s)
  worker_count = each<Size>(1, 2)
  for seed in 0..1500 {
    var job = draw_pages(u64(seed), worker_count)
    written = report.of_family(job.family())
    is_judged_alone = is_crowded_out(job)
    for edit mapped in job.mapped {
      for _, edit blocks in mapped {
        for edit block in blocks {
          if block.kind is :scratch | :in_tmpfs { block.kind = :anonymous }
        }
      }
    }

    // A process is judged as if it were watched alone, and then the others' files are just cache.
    expected = report.of_family(job.family())
    if is_judged_alone {
      for heading in ["\nPlacements\n", "\nNext launch\n"] {
        expect written.cut_text(heading).1 == expected.cut_text(heading).1
      }
    } else {
      expect written.replace("/scratch/", "/dev/shm/").replace("/tmp/", "/dev/shm/") == expected
    }
  }
}

// Decides which of a job's memory can be a mistake at all, and what's wrong with it.
import ./concentration { Concentration }
import ./history { History }
import ./regions
import ./wandering { Wanderer }

pub data Diagnosis {
  touched: List<Int>,  // by node, the job's own memory that was placed by first touch
  concentration: Concentration?,
  wanderers: List<Wanderer>,
}

// Every job has a little memory that nobody gave a policy. Less than this much isn't judged.
const judged_percent = 10

pub fn Diagnosis.has_mistake(self) -> Bool {
  not @wanderers.is_empty() or @concentration?.cause.is_mistake == true
}

pub fn of(history: History) -> Diagnosis {
  // No interleaved region is ever blamed, or counted in the memory that threads are said to leave.
  claim if result.concentration is some(found) {
    every region in found.regions { region.policy.mode != :interleaved }
  }

  claim every node in 0..history.job.layout.nodes.size {
    result.touched[node] <= history.settled().regions.sum(region => {
      if region.policy.mode == :interleaved {
        0
      } else {
        (region.pages.get(node) else 0) * region.page_size
      }
    })
  }

  // Wherever its threads go, a job that interleaved all of its own memory has made no mistake.
  claim if history.settled().regions.all(region => {
    region.policy.mode == :interleaved or region.backing == :file_cache
  }) {
    not result.has_mistake()
  }

  judged = history.settled().regions.filter(region => region.is_placed_by_first_touch())
  touched = regions.bytes_by_node(judged, history.job.layout.size())
  if judged.is_empty() or touched.sum() * 100 < history.settled().bytes.sum() * judged_percent {
    return Diagnosis { touched, concentration: none, wanderers: [] }
  }

  wanderers = wandering.find(history, touched)
  Diagnosis { touched, concentration: concentration.find(history, judged, wanderers), wanderers }
}

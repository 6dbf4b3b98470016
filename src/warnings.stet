// What a reader should know before trusting a study's figures. Only the text report says it.
import ./model { Model, SharedStandby }

pub data Warnings { shared_standbys: List<SharedStandby> = [] }

pub fn find(model: Model) -> Warnings uses nothing {
  Warnings { shared_standbys: model.shared_standbys }
}
